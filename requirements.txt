# The older module needs only Python's standard library.
# files: legacy/seller_rating.py
