PASS tv / wide / 15s
  terms (for offer): takes 100 frames, readable for 139 (111-249)
PASS tv / wide / 6s (with early)
  terms (for offer): takes 100 frames, readable for 150 (0-149)
PASS social / tall / 15s (with narrow)
  terms (for offer): takes 100 frames, readable for 139 (111-249)
PASS social / tall / 6s (with narrow, early)
  terms (for offer): takes 100 frames, readable for 150 (0-149)
4 of 4 versions passed
