2-y?fifm store 1
ƒ6)-¸.y‚+{»÷ƒ­B‡«üúšQO*&ßß