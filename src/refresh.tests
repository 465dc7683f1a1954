test address_in {
  "0; URL='new/'"           => "new/"
  "5;url=/a?b=1;c,d"        => "/a?b=1;c,d"
  " 1.5 ,\n Url = \"a'b\"c" => "a'b"
  ".5 new/"                 => "new/"
  "0;'new/' x"              => "new/"
  "0; url='new/"            => "new/"
  "0; url=it's"             => "it's"
  "0; url=url=a"            => "url=a"
  "0; urls.html"            => "urls.html"
  "0; url 'a'"              => "url 'a'"
  "0; uri=a"                => "uri=a"
  "0;;a"                    => ";a"
  "30"                      => none
  "30; "                    => none
  "0; url="                 => none
  "0; url=' '"              => none
  ""                        => none
  "url=new/"                => none
  "; url=new/"              => none
  "-1; url=new/"            => none
  "0url=new/"               => none
  "0:url=new/"              => none
}
