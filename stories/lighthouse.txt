n
read the note
take admiral
up
s
look in lobster pot
pick the fish up
go north
give cat herring
take key
unlock door
d
take can
take can
take matches
u
u
light lamp
pour oil into the great lamp
light lamp
