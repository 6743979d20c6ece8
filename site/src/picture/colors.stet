// The colors that the bath and the panels share, as CSS writes them.
import shading { Rgb, srgb }
import ../rules/form { Form }
import ../rules/patch { Glue }

pub table form_hex(form: Form) -> u32 {
  :triangle => 0xffa98a
  :square   => 0x9db4ff
  :diamond  => 0xf7a6e4
  :hexagon  => 0x62e6dc
}

pub table glue_hex(glue: Glue) -> u32 {
  :red    => 0xff4060
  :yellow => 0xffe633
  :green  => 0x35e860
  :blue   => 0x1fa2ff
  :violet => 0xc257ff
}

pub fn of_form(form: Form) -> Rgb { srgb(form_hex(form)) }
pub fn of_glue(glue: Glue) -> Rgb { srgb(glue_hex(glue)) }
