# ternary

An invented computer whose digits are minus one, zero and one, as a Stet package. SPEC.md describes it.
