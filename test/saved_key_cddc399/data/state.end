
889822590 1749 8 2 1245
