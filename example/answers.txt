# What each shoot meant. Places are relative to this file's folder.
.
	sepia -> (keep)
shoot
	Wrap -> Props|Wrap
