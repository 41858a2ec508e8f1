// A picture to keep: the finished maze with everyone's route, a title and a key.
import browser
import ../play/households { household }
import ../play/narration
import ../play/point { Point }
import ../play/round { Round }
import ./brush { Pen, cream, ink }
import ./layout { Layout }
import ./scene { Scene }

// These are in pixels.
const width = 1600.0
const margin = 70.0
const picture_top = 270.0
const picture_height = 1760.0
const key_columns = 3
const key_row_height = 66.0

pub fn paint(round: Round) -> HTMLCanvasElement {
  key_top = picture_top + picture_height + margin
  height = key_top + F64(round.field.families.ceil_div(key_columns)) * key_row_height + 10.0
  pen = brush.new_sheet(width, height)
  pen.fill_style = cream
  pen.fill_rect(0, 0, width, height)
  pen.draw_image(picture(round), margin, picture_top)
  title(pen, round)
  for number in 0..round.field.families {
    x = margin + F64(number % key_columns) * (width - 2.0 * margin) / F64(key_columns)
    y = key_top + F64(number / key_columns) * key_row_height
    brush.at(pen, Point { x, y }, () => key_entry(pen, round, number))
  }

  pen.canvas
}

fn picture(round: Round) -> HTMLCanvasElement {
  (columns, rows) = (round.field.columns, round.field.rows)
  layout = Layout { columns, rows, width: width - 2.0 * margin, height: picture_height }
  pen = brush.new_sheet(layout.width, layout.height)
  Scene(layout).draw(pen, round)
  pen.canvas
}

fn title(pen: Pen, round: Round) {
  pen.fill_style = "#2f6524"
  pen.font = "bold 104px Georgia, serif"
  pen.fill_text("Ahead of the Corn", margin, 150)
  pen.fill_style = ink
  pen.font = "40px system-ui, sans-serif"

  // In a wide typeface, a long tally is squeezed to fit.
  pen.fill_text(narration.tally(round), margin, 220, width - 2.0 * margin)
}

fn key_entry(pen: Pen, round: Round, number: Int) {
  who = household(number)
  brush.box(pen, who.color, 30.0, 0.0, 60.0, 16.0, radius: 8.0)
  pen.fill_style = ink
  pen.font = "32px system-ui, sans-serif"
  pen.fill_text("{who.surname}: {narration.standing(round, number).text.lower_ascii()}", 78, 11)
}
