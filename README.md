# owed

Prepares small settings updates for payment terminals that connect irregularly.
