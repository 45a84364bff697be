expect weights(:snatch, 100, :men) == [40, 50, 60, 70, 80, 88, 94]
expect weights(:jerk, 123, :men) == [60, 80, 95, 107, 116]
expect weights(:snatch, 25, :women) == [15, 15, 15, 20, 20, 22, 24]
expect weights(:snatch, 22, :women) == [15, 15, 15, 15, 19, 19, 21]
expect WarmUp { weights: [60, 70, 83], call: 0 }.plates_alone(:men) == 2 + 4 + 4
