#!/bin/sh
# Fails if the package has a `proved require`. "Importers' proofs" in MAINTAINING.md says why.
grep -n '^ *proved require' genetic.stet lists.stet reals.stet src/*.stet
[ $? -eq 1 ]
