// A family of doubly linked lists in one store.

pub module
