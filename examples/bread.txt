[[size: 48x12]]

# Bread Is Mostly Waiting

Good evening. I ruined forty loaves so that you won't have to.

# What goes in

The list is short. There's [[- flour]], and I keep two kinds:
[[-- strong white, for height]] and [[+ -- rye, for flavor]].
That's all I'll say about it. [[dim: flour]] [[+ - Water]] comes
next, and then [[- salt]].

You may be waiting for me to say [[- a bread machine]]. Please
give yours away [[hide: machine]].

# How the day goes

You begin [[- the night before]], when you
[[-- feed the starter]]. The real work is [[- in the morning]].
First, [[-- mix, and wait an hour]]. Then
[[-- fold it four times]], and [[-- let it rise by half]]. When it
jiggles, [[-- shape it]], [[-- let it rise again]],
[[-- heat the pot]], and last of all, [[-- score it]].
Then you [[-- bake for 45 minutes]], and
[[--- lid on for the first 20]] is the only trick I know.

# Thank you

There's bread at the back.
