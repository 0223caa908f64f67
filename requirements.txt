# files: legacy/kinship.py
