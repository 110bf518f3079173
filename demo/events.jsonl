{"event":"watch","date":"2027-01-01","member":"ann","device":"phone","network":"elm"}
{"event":"watch","date":"2027-01-20","member":"ann","device":"phone","network":"train"}
{"event":"watch","date":"2027-02-01","member":"ann","device":"phone","network":"hotel"}
{"event":"record_verification","date":"2027-02-01","member":"ann","device":"phone"}
{"event":"watch","date":"2027-02-01","member":"ann","device":"phone","network":"hotel"}
{"event":"watch","date":"2027-02-09","member":"ann","device":"phone","network":"hotel"}
{"event":"invite","date":"2027-03-01","member":"kit","role":"child"}
{"event":"watch","date":"2027-03-02","member":"kit","device":"tablet","network":"elm"}
{"event":"accept_invitation","date":"2027-03-02","member":"kit"}
{"event":"check_in","date":"2027-03-02","member":"kit","device":"tablet","network":"elm"}
{"event":"list_devices","date":"2027-03-02"}
{"event":"remove_member","member":"ann"}
{"event":"issue_pass","member":"ann","from":"2027-04-10","through":"2027-04-17"}
{"event":"watch","date":"2027-04-10","member":"ann","device":"phone","network":"hotel"}
{"event":"watch","date":"2027-04-10","member":"ann","device":"hotel-tv","network":"hotel"}
{"event":"request_second_home","member":"kit","network":"oak"}
{"event":"watch","date":"2027-05-01","member":"kit","device":"dads-tv","network":"oak"}
{"event":"approve_second_home","member":"kit","network":"oak"}
{"event":"watch","date":"2027-05-01","member":"kit","device":"dads-tv","network":"oak"}
{"event":"declare_move","date":"2027-06-01","network":"fir"}
{"event":"watch","date":"2027-06-01","member":"ann","device":"phone","network":"fir"}
{"event":"declare_move","date":"2027-06-15","network":"hotel"}
