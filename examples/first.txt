I have $60,000 in savings and my car.
I leave my car to Ann.
I leave the remainder to Ann, Bob and Cy.
If anyone dies first, their share goes to the others.
