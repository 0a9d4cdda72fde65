//! Makes up some land, reports its culverts and the catchment of a point on it, and draws a map.

mod picture;

use mapper::{cell, Land};
use picture::Picture;
use std::{env, error::Error, fs, process::ExitCode};
use stet_drainage::{Cell, Coverage, CulvertReport, Pit};

const USAGE: &str = "usage: mapper valley|plateau COLUMN ROW MAP.bmp";
const SIDE: usize = 240;
const ROAD_ROW: usize = 64;
const HECTARE: f64 = 10_000.0;
const STREAM_AREA: f64 = 1.5 * HECTARE;
const STREAM_LENGTH: f64 = 50.0;
const SNAP_RADIUS: f64 = 100.0;

fn main() -> ExitCode {
    match run(&env::args().skip(1).collect::<Vec<_>>()) {
        Ok(()) => ExitCode::SUCCESS,
        Err(error) => {
            eprintln!("{error}");
            ExitCode::FAILURE
        }
    }
}

fn run(args: &[String]) -> Result<(), Box<dyn Error>> {
    let [name, column, row, path] = args else {
        return Err(USAGE.into());
    };
    let land = match name.as_str() {
        "valley" => Land::valley(SIDE).with_road(ROAD_ROW),
        "plateau" => Land::plateau(SIDE),
        _ => return Err(USAGE.into()),
    };
    let point = cell(column.parse()?, row.parse()?);

    let terrain = land.terrain()?;
    let (snap, catchment) = terrain.catchment_near(&point, STREAM_AREA, SNAP_RADIUS)?;
    println!(
        "The point moved {:.0} m, to column {}, row {}.",
        snap.distance, snap.to.column, snap.to.row
    );
    println!("{:.2} ha drains to it.", catchment.area / HECTARE);
    print_coverage(&catchment.coverage);
    if let Some(pit) = &catchment.pit {
        print_pit("point", pit);
    }

    let culverts = terrain.culverts()?;
    for (number, culvert) in culverts.iter().enumerate() {
        print_culvert(number, culvert);
    }

    let mut picture = Picture::of(&land);
    let middle = |cell: &Cell| (cell.column as f64 + 0.5, cell.row as f64 + 0.5);
    for stream in terrain.streams_at_least(STREAM_AREA, STREAM_LENGTH)? {
        let color = match stream.coverage {
            Coverage::Complete => [0, 60, 230],
            Coverage::PossiblyIncomplete(_) => [190, 0, 190],
        };
        picture.line(&stream.cells.iter().map(middle).collect::<Vec<_>>(), color);
    }
    for piece in &catchment.boundary.pieces {
        for ring in piece.holes.iter().chain([&piece.outline]) {
            let corners: Vec<_> = ring.iter().map(|at| (at.x as f64, at.y as f64)).collect();
            picture.line(&corners, [220, 0, 0]);
        }
    }
    for culvert in &culverts {
        let ends = [&culvert.ends.a.to, &culvert.ends.b.to].map(middle);
        for shift in [-0.25, 0.0, 0.25] {
            picture.line(&ends.map(|(x, y)| (x + shift, y)), [255, 130, 0]);
        }
    }
    Ok(fs::write(path, picture.to_bmp())?)
}

fn print_culvert(number: usize, culvert: &CulvertReport) {
    println!("\nCulvert {number}");
    for end in [&culvert.ends.a, &culvert.ends.b] {
        println!(
            "An end moved {:.0} m, to column {}, row {}.",
            end.distance, end.to.column, end.to.row
        );
    }
    let Some(intake) = &culvert.intake else {
        println!("It's dry.");
        return;
    };
    println!(
        "Water enters at column {}, row {}, from {:.2} ha, of which {:.2} ha is direct.",
        intake.inlet.column,
        intake.inlet.row,
        intake.area / HECTARE,
        intake.direct_area / HECTARE
    );
    print_coverage(&intake.coverage);
    if let Some(pit) = &intake.pit {
        print_pit("inlet", pit);
    }
    if let Some(next) = intake.next {
        println!("Its water passes through culvert {next} next.");
    }
}

fn print_pit(place: &str, pit: &Pit) {
    println!(
        "The {place} is in a pit, {:.2} m deep there, which spills at column {}, row {}.",
        pit.depth, pit.spill.column, pit.spill.row
    );
    println!("{:.2} ha drains to the spill.", pit.area / HECTARE);
    print_coverage(&pit.coverage);
}

fn print_coverage(coverage: &Coverage) {
    match coverage {
        Coverage::Complete => println!("The catchment ends within the survey."),
        Coverage::PossiblyIncomplete(why) => println!("The catchment may be incomplete: {why:?}"),
    }
}
