use stet_drainage::{Cell, Coverage, Culvert, Terrain};

fn main() -> Result<(), Box<dyn std::error::Error>> {
    // A hollow on a hill, in 7 by 7 cells that are each 10 m wide. A road runs along row 4.
    let elevations = [
        0., 0., 0., 0., 0., 0., 0., // row 0
        0., 9., 9., 9., 9., 9., 0., // row 1
        0., 9., 6., 5., 6., 9., 0., // row 2
        0., 9., 5., 4., 5., 6., 0., // row 3
        0., 9., 9., 9., 9., 9., 0., // row 4
        0., 9., 9., 3., 9., 9., 0., // row 5
        0., 0., 0., 0., 0., 0., 0., // row 6
    ];
    let no_data = Some(-9999.0);

    // The culvert has an end on each side of the road. Each may move 10 m to lower ground.
    let culverts = [Culvert {
        a: Cell { column: 2, row: 3 },
        b: Cell { column: 3, row: 5 },
    }];
    let terrain = Terrain::with_culverts(7, 7, 10.0, &elevations, no_data, &culverts, 10.0)?;

    for report in terrain.culverts()? {
        for end in [report.ends.a, report.ends.b] {
            println!("An end moved {} m, to {:?}.", end.distance, end.to);
        }
        let Some(intake) = report.intake else {
            println!("The culvert is dry.");
            continue;
        };

        println!("{} m² drains to {:?}.", intake.area, intake.inlet);
        match intake.coverage {
            Coverage::Complete => println!("No land beyond the survey drains there."),
            Coverage::PossiblyIncomplete(why) => println!("More land may drain there: {why:?}"),
        }
        if let Some(pit) = intake.pit {
            println!("It's under water, in a pit that takes {} m².", pit.area);
        }

        for piece in terrain.catchment_at(&intake.inlet)?.boundary.pieces {
            let corners: Vec<_> = piece.outline.iter().map(|at| (at.x, at.y)).collect();
            println!("The land's outline is {corners:?}.");
        }
    }
    Ok(())
}
