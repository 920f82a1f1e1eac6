# My wishes, to talk over with the lawyer
I have $60,000 in savings, my photo archive and my domain names.

I leave my photo archive to Maya.
I leave $6,000 from my savings to the City Library.
I leave my domain names to Tom.
I leave half of my domain names to Priya.

I leave two thirds of the remainder to Maya and Tom.
I leave a third of the remainder to Priya.

If Maya dies first, her share goes to Tom.
If Tom dies first, his share goes to Maya.
If the City Library is absent, its share goes to the remainder.
