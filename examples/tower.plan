floor 1
@---------+---------+---------+---------+
| living  / bedroom | kitchen / bedroom |
|         |         |         |         |
+----/----+--+------+----/----+---------+
|  hallway   | duct |      hallway      |
+------------+------+-------------------+

floor 2  ; Typed further to the right. The @ lines it up.
    @---------+---------+-------------------+
    | bedroom / living  | entry      closet |
    |         |         |                   |
    +---------+-/+------+----/--------------+
    |  hallway   | duct |      hallway      |
    +------------+------+-------------------+
