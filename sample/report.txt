== Applications ==
Farm            Score          Area     Frontage          Block  If accepted
Miller Farm      40.6  49.094 acres  2,750.82 ft  170.852 acres  joins B1 + B2
Stoltz Dairy     14.6  28.099 acres    660.00 ft  108.099 acres  enlarges B1
Corner Orchard    0.0  40.000 acres      0.00 ft   40.000 acres  stands alone
Twin Fields         -             -            -              -  sent back

== Sheet: Miller Farm ==
Parcels             201
Area                49.094 acres
Boundary            6,768.24 ft
Protected frontage  2,750.82 ft
                    1,320.00 ft with 101 in B1
                    1,250.82 ft with 103 in B2
                    180.00 ft with 102 in B1
Block if accepted   170.852 acres, joins B1 + B2 (now 80.000 acres + 41.759 acres)
Score               40.6

== Sheet: Stoltz Dairy ==
Parcels             203, 204
Area                28.099 acres
Boundary            4,520.00 ft
Protected frontage  660.00 ft
                    660.00 ft with 101 in B1
Block if accepted   108.099 acres, enlarges B1 (now 80.000 acres)
Score               14.6

== Sheet: Corner Orchard ==
Parcels             202
Area                40.000 acres
Boundary            5,280.00 ft
Protected frontage  0.00 ft
Block if accepted   40.000 acres, stands alone
Score               0.0

== Sheet: Twin Fields ==
Parcels                   205
Sent back for correction  The outline of parcel 205 crosses itself near (2355500.00, 260500.00).

== Protected blocks today ==
Block          Area  Parcels
B1     80.000 acres  101, 102
B2     41.759 acres  103
