Blue Fell Hydro: income statement

Amounts in thousands                              Note        2026        2025
------------------------------------------------------------------------------
Profit for the year                                        218,073     157,065
  Profit before tax                                        542,219     473,309
    Operating profit                                       601,619     524,730
      Revenue                                        1     902,233     797,355
      Energy and grid costs                                -50,870     -47,143
      Staff costs                                          -84,852     -73,638
      Depreciation                                         -71,576     -66,032
      Other operating costs                          2     -93,316     -85,812
    Net finance costs                                      -59,400     -51,421
      Interest                                             -62,485     -54,165
      Currency gains and losses                              3,085       2,744
  Tax                                                3    -324,146    -316,244

Transferred to equity                                     -218,073    -157,065

Blue Fell Hydro: balance sheet

Amounts in thousands                              Note        2026        2025
------------------------------------------------------------------------------
Assets                                                   3,590,789   3,297,179
  Fixed assets                                           3,258,056   3,027,833
    Waterfall rights                                       310,000     310,000
    Power plants                                     4   2,948,056   2,717,833
  Current assets                                           332,733     269,346
    Spare parts                                             11,240      10,991
    Receivables                                            130,832     123,119
    Cash                                                   190,661     135,236

Equity and liabilities                                   3,590,789   3,297,179
  Equity                                                 1,421,850   1,181,517
    Paid-in capital                                        740,000     740,000
    Retained earnings                                      681,850     441,517
  Long-term liabilities                                  1,770,745   1,738,494
    Deferred tax                                           380,375     352,969
    Bonds and loans                                      1,390,370   1,385,525
  Current liabilities                                      398,194     377,168
    Bank overdraft                                               0      12,640
    Trade payables                                          45,893      43,893
    Taxes and duties payable                               331,161     300,732
    Other current liabilities                               21,140      19,903

Note 1: Revenue

Amounts in thousands                              Note        2026        2025
------------------------------------------------------------------------------
Revenue                                                    902,233     797,355
  Power sales                                              858,335     766,229
  System services and certificates                          41,890      29,168
  Other revenue                                              2,008       1,958


Note 2: Other operating costs

Amounts in thousands                              Note        2026        2025
------------------------------------------------------------------------------
Other operating costs                                      -93,316     -85,812
  Maintenance and insurance                                -44,084     -40,620
  Property tax and license fees                            -49,232     -45,192


Note 3: Tax

Amounts in thousands                              Note        2026        2025
------------------------------------------------------------------------------
Tax                                                       -324,146    -316,244
  Income tax                                              -115,895    -110,764
  Resource rent tax                                       -208,251    -205,480


Note 4: Power plants

Amounts in thousands                              Note        2026        2025
------------------------------------------------------------------------------
Power plants                                             2,948,056   2,717,833
  Dams and waterways                                     1,959,043   1,788,716
  Machinery                                                916,874     857,768
  Works in progress                                         72,139      71,349
