# Explain the Bigger Bill

A full-screen terminal program that explains the difference between two monthly cloud bills. So far
it reads them and shows their totals.
