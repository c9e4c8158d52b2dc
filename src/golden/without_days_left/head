C`¬fifm store 1
ƒ6)-¸.£	‚+{»÷ƒ­B‡«üúKÕxšXX