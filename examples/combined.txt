# ann and bo each hear of a different crash. Neither record is enough alone, but together they rule
# out both cy and dee.
hosts ann bo cy dee
hold ann bo
hold bo ann
hold cy bo
hold dee ann
off cy dee
off ann bo
on ann
on bo
release ann bo
release bo ann
status
