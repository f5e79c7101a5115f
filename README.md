# refit
Fits an item with several parts to what its recipient accepts. SPEC.md describes it.
