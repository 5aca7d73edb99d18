#!/bin/bash
# A program that has any claim of its own proves much of the package again as it's released, for its
# own keys and without proofs/found/. So a proof that only just passes here may fail there. Each of
# these releases takes minutes. Run this from the package's folder after changing a proof.
source test/support/importer.sh

declarations+='
type Term { first: Int, last: Int }
  claim @first <= @last
'
keys+=('Term = Term { first: 1, last: 2 }')

for at in "${!keys[@]}"; do
  ship_all_calls "${keys[at]}" "${keys[at - 1]}"
  echo "released with keys ${keys[at]} and ${keys[at - 1]}"
done
