A second press for the cider house
Author: Ane Etxeberria

Kaixo denoi. Last autumn we left apples to rot while the press ran day and
night. The Tolosa cooperative is selling theirs, and
{proposal buy-press needs sound, demand: I propose that we buy the Tolosa press
for 48,000 euros before the harvest.}

I went to see it in December. {claim sound: The press is in good working order.}
And we'd have no trouble with what it makes:
{claim demand against glut: Our buyers in Donostia will take another 60,000
litres a year, whatever the others sell.}

Whichever way we vote, {proposal mend-roof: we should mend the roof of the
press house this spring.}
