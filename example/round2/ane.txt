Author: Ane Etxeberria

> {objection glut against demand: Three cider houses expanded last year, and the
> bars already have more than they can pour.}

{rebuttal orders against glut: I have the orders in writing.}
