# The new keyword tree.
Poses
	was: Newborn|Posing
	Froggy
	Swaddled
		{bundled}
		was: Wrap
Props
	Wrap
	Baskets
		was: Containers|Basket
		was: Basket
[Permissions]
	Print allowed
		was: Release|Print|Yes
