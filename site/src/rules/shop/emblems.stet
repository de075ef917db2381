// The pictures that a bookseller can choose from for a book's cover.
pub type Emblem =
  | book
  | anchor
  | axe
  | bell
  | bird
  | castle
  | cat
  | chip
  | clock
  | crown
  | cup
  | feather
  | fish
  | flame
  | flask
  | flower
  | ghost
  | glasses
  | globe
  | heart
  | hourglass
  | infinity
  | key
  | leaf
  | lightning
  | mail
  | moon
  | mountain
  | music
  | phone
  | planet
  | rain
  | rocket
  | scales
  | scholar
  | shield
  | ship
  | snowflake
  | sun
  | sword
  | temple
  | theater
  | train
  | tree
  | turtle
  | waves
  | wheat
  | wine
