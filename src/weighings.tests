// Samples for the tests, each spread evenly through its crop.

// Turns weights that are separated by spaces into a sample's file.
pub fn as_csv(weights: Str) -> Text { "weight_g\n" + weights.words().list().join("\n") + "\n" }

// 300 fruit, of which two thirds are 125 ± 10 g and one third 85 ± 8 g.
pub const blended = """
  64.4 67.6 69.3 70.5 71.4 72.2 72.9 73.5 74.0 74.5 75.0 75.4 75.8 76.2 76.5 76.9 77.2 77.5 77.8
  78.1 78.4 78.7 79.0 79.2 79.5 79.7 80.0 80.2 80.5 80.7 80.9 81.1 81.4 81.6 81.8 82.0 82.2 82.5
  82.7 82.9 83.1 83.3 83.5 83.7 83.9 84.1 84.3 84.5 84.7 84.9 85.1 85.3 85.5 85.7 85.9 86.1 86.3
  86.5 86.7 86.9 87.1 87.3 87.5 87.8 88.0 88.2 88.4 88.6 88.8 89.1 89.3 89.5 89.8 90.0 90.3 90.5
  90.8 91.0 91.3 91.6 91.9 92.1 92.4 92.8 93.1 93.4 93.8 94.1 94.5 94.9 95.3 95.8 96.3 96.8 97.4
  98.0 98.7 99.4 100.2 101.1 102.0 102.9 103.8 104.7 105.4 106.1 106.8 107.4 107.9 108.4 108.9 109.3
  109.7 110.1 110.5 110.8 111.1 111.5 111.8 112.1 112.3 112.6 112.9 113.1 113.4 113.6 113.9 114.1
  114.3 114.5 114.7 115.0 115.2 115.4 115.6 115.8 115.9 116.1 116.3 116.5 116.7 116.8 117.0 117.2
  117.4 117.5 117.7 117.9 118.0 118.2 118.3 118.5 118.6 118.8 118.9 119.1 119.2 119.4 119.5 119.7
  119.8 120.0 120.1 120.3 120.4 120.5 120.7 120.8 120.9 121.1 121.2 121.3 121.5 121.6 121.7 121.9
  122.0 122.1 122.3 122.4 122.5 122.7 122.8 122.9 123.0 123.2 123.3 123.4 123.6 123.7 123.8 123.9
  124.1 124.2 124.3 124.4 124.6 124.7 124.8 124.9 125.1 125.2 125.3 125.4 125.6 125.7 125.8 125.9
  126.1 126.2 126.3 126.4 126.6 126.7 126.8 127.0 127.1 127.2 127.3 127.5 127.6 127.7 127.9 128.0
  128.1 128.3 128.4 128.5 128.7 128.8 128.9 129.1 129.2 129.3 129.5 129.6 129.7 129.9 130.0 130.2
  130.3 130.5 130.6 130.8 130.9 131.1 131.2 131.4 131.5 131.7 131.8 132.0 132.1 132.3 132.5 132.6
  132.8 133.0 133.2 133.3 133.5 133.7 133.9 134.1 134.2 134.4 134.6 134.8 135.0 135.3 135.5 135.7
  135.9 136.1 136.4 136.6 136.9 137.1 137.4 137.7 138.0 138.3 138.6 138.9 139.2 139.6 139.9 140.3
  140.8 141.2 141.7 142.2 142.8 143.5 144.2 145.0 146.1 147.4 149.3 153.1
  """
