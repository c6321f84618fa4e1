// What the tests of several modules share.

pub const studio = """
  Poses
    was: Newborn|Posing
    Froggy
    Swaddled
      \{bundled}
      was: Wrap
  Props
    was: Stuff
    Wrap
      Knit
    Baskets
      was: Containers|Basket
      Wicker
  Permissions
    Print allowed
      was: Release|Print|Yes
    No sharing
      was: Release|Web|No
  People
    Families
      was: Clients
  """
