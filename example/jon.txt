Why not rent?
Author: Jon Agirre

I went to Tolosa too. {objection rust against sound: There is rust all along
the frame.} Nor do I share Ane's faith in the market.
{objection glut against demand: Three cider houses expanded last year, and the
bars already have more than they can pour.}

{proposal rent-press needs available: Let us rent the mobile press from Hernani
for one season.} It would be easy, since
{claim available: the mobile press is free for the whole of October.}
