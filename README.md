# splicelist
A family of doubly linked lists in one store, with stable handles, cursors that survive removals, and
ranges that move between lists without copying their items.
