# treeot

Operational transformation for nested maps and lists.
