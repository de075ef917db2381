import icons { Drawing }
import ../rules/shop/emblems { Emblem }

pub table drawing_of(emblem: Emblem) -> Drawing {
  :book      => icons.book_open
  :anchor    => icons.anchor
  :axe       => icons.axe
  :bell      => icons.bell
  :bird      => icons.bird
  :castle    => icons.castle
  :cat       => icons.cat
  :chip      => icons.cpu
  :clock     => icons.clock
  :crown     => icons.crown
  :cup       => icons.coffee
  :feather   => icons.feather
  :fish      => icons.fish
  :flame     => icons.flame
  :flask     => icons.flask_conical
  :flower    => icons.flower
  :ghost     => icons.ghost
  :glasses   => icons.glasses
  :globe     => icons.earth
  :heart     => icons.heart
  :hourglass => icons.hourglass
  :infinity  => icons.infinity
  :key       => icons.key_round
  :leaf      => icons.leaf
  :lightning => icons.zap
  :mail      => icons.mail
  :moon      => icons.moon
  :mountain  => icons.mountain_snow
  :music     => icons.music
  :phone     => icons.phone
  :planet    => icons.orbit
  :rain      => icons.cloud_rain
  :rocket    => icons.rocket
  :scales    => icons.scale
  :scholar   => icons.graduation_cap
  :shield    => icons.shield
  :ship      => icons.sailboat
  :snowflake => icons.snowflake
  :sun       => icons.sun
  :sword     => icons.sword
  :temple    => icons.landmark
  :theater   => icons.drama
  :train     => icons.train_front
  :tree      => icons.tree_deciduous
  :turtle    => icons.turtle
  :waves     => icons.waves
  :wheat     => icons.wheat
  :wine      => icons.wine
}
