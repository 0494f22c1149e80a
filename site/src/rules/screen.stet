// What the picture has to fit.
import ./point { Point }

// A phone is held upright or sideways, and anything larger is roomy.
pub type Screen = roomy | upright | sideways

// `room` is the pixels that the picture has, and `buttons` is how many of those the zoom buttons
// cover, in its bottom corner.
pub data Viewport { screen: Screen, room: Point, buttons: Point }
