Page

Amounts in thousands                              Note        2026        2025
------------------------------------------------------------------------------
Sales                                                           22          18
  Spot                                                          13           9
  Fixed                                                          5           5
  Other                                              1           4           4

Wages                                                            5           4

Note 1: Other

Amounts in thousands                              Note        2026        2025
------------------------------------------------------------------------------
Other                                                            4           4
  Reserves                                                       1           2
  Origin                                                         3           2
