
4172893944 8676 19 2 4433
