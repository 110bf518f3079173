{"event":"watch","date":"2027-01-01","member":"ann","device":"phone","network":"elm"}
{"event":"watch","date":"2027-01-20","member":"ann","device":"phone","network":"train"}
{"event":"watch","date":"2027-02-01","member":"ann","device":"phone","network":"hotel"}
{"event":"watch","date":"2027-02-09","member":"ann","device":"phone","network":"hotel"}
