use mapper::{cell, Land};
use std::thread;
use stet_drainage::{
    stet, Coverage, Culvert, CulvertError, GridError, QueryError, Stream, Terrain,
    TerrainWithCulvertsFailure,
};

#[test]
fn water_from_every_cell_reaches_the_edge() {
    for land in [
        Land::valley(80),
        Land::plateau(80),
        Land::from_fn(80, |_, _| 5.0),
    ] {
        let terrain = land.terrain().unwrap();
        for i in 0..80 * 80 {
            let path = terrain.flow_path(&cell(i % 80, i / 80)).unwrap();
            let last = path.last().unwrap();
            assert!([last.column, last.row].iter().any(|n| [0, 79].contains(n)));
        }
    }
}

#[test]
fn a_pit_is_filled_and_no_data_is_left_out() {
    let elevations = [-9999.0, 5., 5., 5., 5., 5., 1., 5., 5., 5., 3., 5.];
    let terrain = Terrain::new(4, 3, 1.0, &elevations, Some(-9999.0)).unwrap();
    let filled = terrain.filled_elevations().unwrap();
    assert!(filled[0].is_nan());
    assert_eq!(filled[6], 3.0);
}

#[test]
fn a_point_in_a_pond_is_told_what_the_pond_takes() {
    let rows = "0000000 0999990 0966690 0922290 0995990 0000000";
    let digits = rows.chars().filter_map(|mark| mark.to_digit(10));
    let elevations: Vec<_> = digits.map(|height| height as f32).collect();
    let terrain = Terrain::new(7, 6, 10.0, &elevations, None).unwrap();

    let (_, catchment) = terrain.catchment_near(&cell(3, 2), 500.0, 10.0).unwrap();
    assert_eq!(catchment.area, 600.0);
    let pit = catchment.pit.unwrap();
    assert_eq!((pit.depth, pit.spill, pit.area), (3.0, cell(3, 4), 700.0));
    assert_eq!(pit.coverage, Coverage::Complete);
    assert_eq!(terrain.catchment_at(&cell(3, 4)).unwrap().pit, None);
}

#[test]
fn culverts_lower_the_ponds_behind_a_road() {
    let mut land = Land::valley(240).with_road(64);
    let with = land.terrain().unwrap();
    land.culverts.clear();
    let without = land.terrain().unwrap();

    let culverts = with.culverts().unwrap();
    assert_eq!(culverts.len(), 4);
    for (number, culvert) in culverts.into_iter().enumerate() {
        let intake = culvert.intake.unwrap();
        let [now, before] = [&with, &without].map(|each| each.catchment_at(&intake.inlet).unwrap());
        assert_eq!(now.area, intake.area);

        let (depth, old_pit) = (now.pit.map_or(0.0, |pit| pit.depth), before.pit.unwrap());
        if number == 2 {
            // Here the road itself lies under a lake, which spills further down the valley.
            assert_eq!((depth, old_pit.spill), (old_pit.depth, cell(126, 75)));
        } else {
            assert!(depth < old_pit.depth);
        }
    }
}

#[test]
fn a_skewed_culvert_keeps_an_end_on_each_side_of_the_road() {
    let mut land = Land::valley(240).with_road(23);
    let (a, b) = (cell(176, 22), cell(180, 24));
    land.culverts = vec![Culvert { a, b }];
    let report = land.terrain().unwrap().culverts().unwrap().remove(0);
    assert_eq!(report.ends.a.to, cell(178, 22));
    assert_eq!(report.ends.b.to, cell(180, 26));
    let intake = report.intake.unwrap();
    assert_eq!((intake.inlet, intake.area), (cell(178, 22), 146_300.0));
}

#[test]
fn a_culvert_near_the_edge_of_a_cut_valley_may_take_overflow() {
    let land = Land::valley(240).with_road(59);
    let [whole, cut] = [0, 56].map(|top| {
        let (a, b) = (cell(126, 57 - top as i64), cell(126, 61 - top as i64));
        let (elevations, pipes) = (&land.elevations[240 * top..], [Culvert { a, b }]);
        let terrain = Terrain::with_culverts(240, 240 - top, 10.0, elevations, None, &pipes, 30.0);
        let report = terrain.unwrap().culverts().unwrap().remove(0);
        report.intake.unwrap()
    });
    assert_eq!((whole.area, cut.area), (426_400.0, 2_400.0));
    assert!(matches!(cut.coverage, Coverage::PossiblyIncomplete(why) if why.may_take_overflow));
}

#[test]
fn a_point_on_the_road_snaps_to_the_culvert_under_it() {
    let terrain = Land::valley(240).with_road(82).terrain().unwrap();
    let (snap, catchment) = terrain
        .catchment_near(&cell(121, 83), 15_000.0, 100.0)
        .unwrap();
    assert_eq!((snap.to, catchment.area), (cell(122, 81), 1_641_900.0));
}

#[test]
fn a_bad_culvert_is_refused_with_its_number() {
    let mut land = Land::plateau(8);
    let (a, b, c) = (cell(1, 1), cell(2, 5), cell(4, 4));
    land.culverts = vec![Culvert { a, b }, Culvert { a: c, b }];
    let error = land.terrain().unwrap_err();
    assert_eq!(
        error.to_string(),
        "the end of culvert 1 at column 2, row 5 repeats an earlier end"
    );
    assert!(matches!(
        error,
        stet::Error::Failed(TerrainWithCulvertsFailure::CulvertError(
            CulvertError::RepeatedEnd { culvert: 1, .. }
        ))
    ));
}

#[test]
fn a_bad_grid_is_refused_with_its_reason() {
    let error = Terrain::new(2, 2, 1.0, &[0.0; 3], None).unwrap_err();
    assert_eq!(error.to_string(), "expected 4 elevations, but got 3");
    assert!(matches!(
        Terrain::new(1, 1, f64::NAN, &[0.0], None),
        Err(stet::Error::Failed(GridError::BadCellSize))
    ));
}

/// A river runs south down column 30, and a creek down column 36 in a notch in the river's bank.
fn river_and_creek() -> Terrain {
    let bank = |x: f64| 5.0 * (x - 30.0).abs().min((x - 36.0).abs() + 2.0);
    let land = Land::from_fn(41, |x, y| bank(x) - 0.1 * y);
    land.terrain().unwrap()
}

#[test]
fn a_point_beside_a_creek_snaps_to_it_and_not_to_the_river() {
    let terrain = river_and_creek();
    let (snap, creek) = terrain
        .catchment_near(&cell(34, 20), 5_000.0, 100.0)
        .unwrap();
    assert_eq!(
        (snap.from, snap.to, snap.distance),
        (cell(34, 20), cell(36, 20), 20.0)
    );
    assert_eq!(creek.outlet, cell(36, 20));
    assert!(terrain.catchment_at(&cell(30, 20)).unwrap().area > 4.0 * creek.area);
    assert!(matches!(creek.coverage, Coverage::PossiblyIncomplete(why) if why.reaches_edge));
}

#[test]
fn a_refused_question_leaves_the_handle_usable() {
    let terrain = river_and_creek();
    assert!(matches!(
        terrain.catchment_near(&cell(10, 20), 5_000.0, 100.0),
        Err(stet::Error::Failed(QueryError::NoStreamNearby))
    ));
    let error = terrain.streams_at_least(5_000.0, -1.0).unwrap_err();
    assert_eq!(
        error.to_string(),
        "the least length of a stream must be zero or more"
    );
    assert_eq!(terrain.streams(5_000.0).unwrap().len(), 2);
}

#[test]
fn the_valley_loses_its_scraps_of_stream_and_still_joins_up() {
    let terrain = Land::valley(240).with_road(64).terrain().unwrap();
    let all = terrain.streams(15_000.0).unwrap();
    let drawn = terrain.streams_at_least(15_000.0, 50.0).unwrap();
    let short = |streams: &[Stream]| streams.iter().filter(|each| each.length < 50.0).count();
    assert_eq!((all.len(), short(&all), short(&drawn)), (240, 66, 37));
    assert_eq!(drawn.len() - short(&drawn), all.len() - short(&all));

    for stream in &drawn {
        let end = stream.cells.last().unwrap();
        match stream.flows_into {
            Some(next) => assert_eq!(drawn[next].cells[0], *end),
            None => assert_eq!(terrain.flow_path(end).unwrap().len(), 1),
        }
    }
}

#[test]
fn the_middle_of_a_plateau_drains_within_the_survey() {
    let terrain = Land::plateau(240).terrain().unwrap();
    let path = terrain.flow_path(&cell(120, 120)).unwrap();
    let catchment = terrain.catchment_at(&path[20]).unwrap();
    assert_eq!(catchment.coverage, Coverage::Complete);
    assert!(catchment.area >= 2_100.0);
}

#[test]
fn threads_can_share_a_terrain() {
    let terrain = Land::valley(120).terrain().unwrap();
    let ask = || -> Vec<_> {
        (0..120)
            .map(|row| {
                terrain
                    .catchment_near(&cell(60, row), 15_000.0, 1e3)
                    .unwrap()
            })
            .collect()
    };
    let alone = ask();
    thread::scope(|scope| {
        for _ in 0..4 {
            scope.spawn(|| assert_eq!(ask(), alone));
        }
    });
}
