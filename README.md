# Will It Fit the Tote
A package that assigns a grocery order's items to the totes on a shopper's cart.
