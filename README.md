# wiring

A Stet package that finds ways to combine the functions and values that you have into a type that
you want.
