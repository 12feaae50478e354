import ./samples { converted, flagged }

test converted {
  "US$1.5億および2,500万ドル" => "US$150000000および25000000ドル"
  "$3千および5千ドル"         => "$3000および5000ドル"
  "$５及び△3万円"             => "$5及び-30000円"
  "$５及び２０２３年４月"     => "$5及び2023年4月"
  "$5万及び４月１日"          => "$50000及び4月1日"
  "USD 1 USD 2及び3万円"      => "USD1 USD2及び30000円"
}

test flagged {
  "$3及び5億ドル"         => ("$3及び5億ドル", :range)
  "$3千および5千万ドル"   => ("$3千および5千万ドル", :range)
  "USD 2023及び2024年度"  => ("USD 2023及び2024", :unclear_edge)
  "R5.4.1及び6年4月"      => ("R5.4.1及び6年4月", :range)
  "R5.4.1及び6.4.1"       => ("R5.4.1及び6.4.1", :range)
  "1USD 140もしくは150円" => ("140もしくは150円", :range)
}
