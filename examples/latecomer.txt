# cy rejoins after ann has gone, and outlives bo. ann can only learn of that from bo's record.
hosts ann bo cy
off cy
off ann
on cy
off bo
post cy Posted by a host that ann had given up on
off cy
on ann
on bo
off bo
on cy
read ann
