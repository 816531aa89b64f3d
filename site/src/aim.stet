// The throw that the player has lined up for the next tape or coin.
import ./session
import ./throw { Throw, hardest_shove, steepest_tilt }

pub var current = where_left()

fn where_left() -> Throw { session.visit.latest_aim() else Throw {} }

// Goes back to the visit's latest aim, or to the level one if nothing has gone in yet.
pub fn reset() { @current = where_left() }

pub fn set_tilt(degrees: Int) { @current.tilt = degrees.clamp(-steepest_tilt, steepest_tilt) }

pub fn set_shove(strength: Int) { @current.shove = strength.clamp(1, hardest_shove) }
