// What's printed for a frame, without going through main.
import ./frame { Frame }
import ./plan
import ./report
import ./sheet

pub fn report_of(design: Frame) -> Text { report.text(plan.pieces(design), design.paper) }

pub fn page_of(design: Frame) -> Text { sheet.page(plan.pieces(design), design.paper).into_text() }

pub fn cut_list_or_refusal(design: Frame) -> Text {
  printed = report_of(design) catch e { return "{e}" }
  printed.cut_text("TEMPLATE").0
}
