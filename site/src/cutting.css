.cutting-button { border: 1px solid light-dark(#2f8a48, #4f9f6a) }
