# The hosts go down one by one, and come back in the same order. Only the last can reopen the board.
hosts ann bo cy
post ann Welcome to the board
off ann
post bo Anyone still here?
off bo
post cy Just me
off cy
on ann
on bo
post ann Hello?
on cy
read ann
