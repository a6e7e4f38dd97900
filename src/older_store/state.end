
501166444 10589 23 2 5239
