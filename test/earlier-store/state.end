
2414520397 6702 7 4 6479
