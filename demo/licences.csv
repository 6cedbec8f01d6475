business,building
Kohvik Õun,101000001
Rätsep Nõel,101000001
Pagar Jüri,101000002
Rattapood,101000009
