#!/bin/sh
# Every program that imports the package would have to prove a `proved require` again for its own
# types, which can take minutes or fail. So the package uses `require`, or `claim if`, instead.
grep -n '^ *proved require' genetic.stet lists.stet reals.stet src/*.stet
[ $? -eq 1 ]
