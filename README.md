# threadprio
Keeps a changing Linux program's threads at their intended priorities.
