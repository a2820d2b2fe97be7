# Sharing the Fewest Papers

An HTTP document vault that meets an aid donor's required proofs with the least revealing set of a family's papers.
