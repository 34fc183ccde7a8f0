# Drill Hole Assay Intake

An HTTP service that joins laboratory results to phosphate drill logs, holds the samples near a
failed quality check, and previews the minable layers in each hole.
