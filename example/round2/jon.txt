Author: Jon Agirre

{withdraw rent-press: Miren is right that it's booked.}
