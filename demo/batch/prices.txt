Widgets cost us $7 each.
Gadgets cost us $9 each.
