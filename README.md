# gapfinder

Predicts a journal's volumes, issues and cover dates from its publishing pattern, then finds missing
issues and citations whose numbers and dates disagree.
