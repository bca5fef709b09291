[[size: 30x9]]

# What goes in

The list is short. There's [[- flour]], and I keep two kinds: [[-- white]]
and [[+ -- rye]]. After that [[dim: flour]] [[+ - water]] is all you need.
