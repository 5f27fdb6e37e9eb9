# Gecko Pairing Notebook

A TCP dialogue that predicts a gecko pairing's colors. SPEC.md describes it.
