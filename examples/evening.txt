# One evening on two hosts.
hosts ann bo
post ann Welcome

# The hosts go down one by one.
off ann
post bo Just me
off bo
on ann
on ann
read ann
on bo
read ann
