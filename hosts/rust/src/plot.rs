//! Draws line charts as SVG, one above another.

const WIDTH: f64 = 860.0;
const CHART_HEIGHT: f64 = 250.0;
const LEFT: f64 = 56.0;
const RIGHT: f64 = WIDTH - 130.0;
const TOP: f64 = 44.0;
const BOTTOM: f64 = CHART_HEIGHT - 46.0;
const TICKS: u32 = 4;

/// A value that holds from each point until the next, as a count does.
pub struct Line {
    pub label: String,
    pub color: &'static str,
    pub points: Vec<(f64, f64)>,
}

/// Both axes start at 0. Text goes into the SVG as it is, so it can't contain markup.
pub struct Chart {
    pub title: String,
    pub x_label: &'static str,
    pub x_max: f64,
    pub y_max: f64,
    pub lines: Vec<Line>,
}

pub fn svg(charts: &[Chart]) -> String {
    let height = CHART_HEIGHT * charts.len() as f64;
    let mut parts = vec![
        format!(r#"<svg xmlns="http://www.w3.org/2000/svg" width="{WIDTH}" height="{height}">"#),
        r#"<rect width="100%" height="100%" fill="white"/>"#.into(),
    ];
    for (row, chart) in charts.iter().enumerate() {
        let y = CHART_HEIGHT * row as f64;
        parts.push(format!(r#"<g transform="translate(0 {y})" font-family="sans-serif">"#));
        parts.extend(chart.axes());
        parts.extend(chart.lines());
        parts.push("</g>".into());
    }
    parts.push("</svg>\n".into());
    parts.join("\n")
}

impl Chart {
    fn x(&self, value: f64) -> f64 {
        LEFT + (RIGHT - LEFT) * value / self.x_max
    }

    fn y(&self, value: f64) -> f64 {
        BOTTOM - (BOTTOM - TOP) * value / self.y_max
    }

    fn axes(&self) -> Vec<String> {
        let mut parts = vec![
            format!(r#"<text x="{LEFT}" y="28" font-weight="bold">{}</text>"#, self.title),
            label((LEFT + RIGHT) / 2.0, BOTTOM + 36.0, "middle", self.x_label),
        ];
        for tick in 0..=TICKS {
            let share = f64::from(tick) / f64::from(TICKS);
            let (across, up) = (share * self.x_max, share * self.y_max);
            let y = self.y(up);
            parts.push(format!(r##"<path d="M{LEFT} {y}H{RIGHT}" stroke="#ddd"/>"##));
            parts.push(label(LEFT - 8.0, y + 4.0, "end", &up.to_string()));
            parts.push(label(self.x(across), BOTTOM + 18.0, "middle", &across.to_string()));
        }
        parts
    }

    fn lines(&self) -> Vec<String> {
        let mut parts = Vec::new();
        for (row, line) in self.lines.iter().enumerate() {
            let key_y = TOP + 8.0 + 20.0 * row as f64;
            parts.push(stroke(&self.steps(&line.points), line.color, 1.2));
            parts.push(stroke(&format!("M{} {key_y}h18", RIGHT + 14.0), line.color, 3.0));
            parts.push(label(RIGHT + 38.0, key_y + 4.0, "start", &line.label));
        }
        parts
    }

    fn steps(&self, points: &[(f64, f64)]) -> String {
        let step = |(at, &(x, y))| match at {
            0 => format!("M{:.1} {:.1}", self.x(x), self.y(y)),
            _ => format!("H{:.1}V{:.1}", self.x(x), self.y(y)),
        };
        points.iter().enumerate().map(step).collect()
    }
}

fn stroke(path: &str, color: &str, width: f64) -> String {
    format!(r#"<path d="{path}" fill="none" stroke="{color}" stroke-width="{width}"/>"#)
}

fn label(x: f64, y: f64, anchor: &str, text: &str) -> String {
    format!(r#"<text x="{x}" y="{y}" text-anchor="{anchor}" font-size="12">{text}</text>"#)
}

#[cfg(test)]
mod tests {
    use super::*;

    #[test]
    fn a_line_holds_its_value_until_the_next_point() {
        let line = Line { label: "A".into(), color: "red", points: vec![(0.0, 0.0), (5.0, 8.0)] };
        let chart =
            Chart { title: "T".into(), x_label: "t", x_max: 5.0, y_max: 8.0, lines: vec![line] };
        assert!(svg(&[chart]).contains(&format!("M{LEFT:.1} {BOTTOM:.1}H{RIGHT:.1}V{TOP:.1}")));
    }
}
