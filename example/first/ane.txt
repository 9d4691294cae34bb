Author: Ane Etxeberria

I think {proposal buy needs cheap: we should buy the press}, since
{claim cheap: it costs half as much as a new one}. Some will say that
{objection rust against cheap: we'd pay to repair its rust}, but
{rebuttal paint against rust: that's only old paint}.
