# Salt in the Parking Deck
A library for C++ that forecasts when road salt will rust the steel in a garage's floors. SPEC.md describes it.
