Notes from the workshop
Author: Miren Zubiaurre

I took a wire brush to Tolosa. {rebuttal surface against rust: The rust is only
on the surface, and the steel under it is whole.}

On renting, I rang Hernani yesterday. {objection booked against available:
Astigarraga has booked it until the 20th of October.}
